pickup (pt)
  ana: 2 parts, 95 Unicode units, 0.090
    1 part with plain letters for á í in the wording
    save 1 part (0.045) with "á" → "a", "í" → "i"
      "Ola Ana Silva, a sua encomenda LX-20417 ja esta disponivel para levantamento na loja do Chiado."
  joao: 2 parts, 100 Unicode units, 0.090
    1 part with plain letters for á í in the wording; ã ç in {name}

pickup (en)
  ana: 2 parts, 87 Unicode units, 0.090
    1 part with plain letters for ’ (U+2019) in the wording
    1 part without the length of {name} (9 units), {reference} (8 units)
    save 1 part (0.045) with "’" → "'"
      "Hello Ana Silva, your order LX-20417 is ready. It's waiting for you at our Chiado shop."

refund (fr)
  ana: 1 part, 142 basic units, 0.045
  marie: 2 parts, 165 basic units, 0.090
    1 part without the length of {name} (32 units), {reference} (8 units)
    save 1 part (0.045) with "Merci de votre confiance" → "Merci"
      "Bonjour Marie-Hélène de La Rochefoucauld, nous avons remboursé 25€ pour la commande LX-20419. Le virement arrivera sous cinq jours ouvrés. Merci."

template  language  messages  parts  old estimate   cost  if substituted
pickup    pt               2      4         0.180  0.180           0.135
pickup    en               1      2         0.090  0.090           0.045
refund    fr               2      3         0.135  0.135           0.090
total                      5      9         0.405  0.405           0.270
