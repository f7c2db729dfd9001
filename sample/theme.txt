6A sweet
10A treat
