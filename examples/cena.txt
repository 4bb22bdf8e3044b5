# Loop 12, 00:04:31

ANA:   Yo nunca dije que [fuera tu culpa, Luis.    ]
LUIS:                    [¡Claro que sí lo dijiste!] Ayer, en la ce[na.
MAMÁ:                                                              [¡Ya!

MAMÁ:  Siéntense, que se enfría el mole.
