tenant,spaces
Acme Legal,3
Birch Dental,4
Cobalt Labs,5
