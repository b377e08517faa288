.adviser { display: grid; gap: 0.5rem }

/* The fields below stay put when a remark comes or goes. */
small { min-height: 1lh }
