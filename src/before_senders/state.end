
733789014 10979 15 2 6113
