
3179780292 25123 35 2 5623
