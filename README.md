# Search Experiment Traffic Calendar

An HTTP service that books buckets of search users for ranking experiments.
