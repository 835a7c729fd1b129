.snapshot { display: block }
