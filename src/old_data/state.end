
3621150947 21266 7 3 18769
