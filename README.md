# Traffic Counted Once

Merges switches' traffic summaries into a rack-to-rack table for each minute.
