# Three racks, each with a switch on top, under two spines that share the load.
switch top-web 1
switch top-db 2
switch top-backup 3
switch spine-1 101
switch spine-2 102

rack web 10.0.1.0/24
rack db 10.0.2.0/24
rack backup 10.0.3.0/24 fd00:3::/64

link web top-web
link db top-db
link backup top-backup
link spine-1 top-web top-db top-backup
link spine-2 top-web top-db top-backup

group spines spine-1 spine-2
