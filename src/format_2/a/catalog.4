‚6w~bDkept‚€[üú¡ÆÀEäºya©§)`™
ÃX×§¯‰@