module mechanism-reader

go 1.21
