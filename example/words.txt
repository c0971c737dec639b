# Latin
no on Ton noon cocoon cón
# Cyrillic
он нос сон
