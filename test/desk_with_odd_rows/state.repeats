Æ«!µGx”¹.6Ç‘ESí‡%tˆıK$ı&Ea›Êgî’