
1810495746 16760 37 2 5348
