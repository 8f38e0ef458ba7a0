template,language,text
pickup,pt,"Olá {name}, a sua encomenda {reference} já está disponível para levantamento na loja do Chiado."
pickup,en,"Hello {name}, your order {reference} is ready. It’s waiting for you at our Chiado shop."
refund,fr,"Bonjour {name}, nous avons remboursé 25€ pour la commande {reference}. Le virement arrivera sous cinq jours ouvrés. Merci de votre confiance."
