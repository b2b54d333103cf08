.count { display: inline-block; min-width: 2rem }
