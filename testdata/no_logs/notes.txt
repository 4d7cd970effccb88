This isn't a log.
