
1185471028 22893 40 2 4949
