pickup (pt): sent 9,000, parts 18,000 → 13,500, saves 202.500
  "á" → "a", "í" → "i"
  "Ola {name}, a sua encomenda {reference} ja esta disponivel para levantamento na loja do Chiado."
  samples: 1 cheaper, 1 unchanged, 0 dearer
pickup (en): sent 2,000, parts 4,000 → 2,000, saves 90.000
  "’" → "'"
  "Hello {name}, your order {reference} is ready. It's waiting for you at our Chiado shop."
  samples: 1 cheaper, 0 unchanged, 0 dearer
refund (fr): sent 400, parts 600 → 400, saves 9.000
  "Merci de votre confiance" → "Merci"
  "Bonjour {name}, nous avons remboursé 25€ pour la commande {reference}. Le virement arrivera sous cinq jours ouvrés. Merci."
  samples: 1 cheaper, 1 unchanged, 0 dearer
total: sent 11,400, parts 22,600 → 15,900, saves 301.500
