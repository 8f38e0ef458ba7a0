template,language,text,monthly
pickup,pt,"Olá {name}, a sua encomenda {reference} já está disponível para levantamento na loja do Chiado.",9000
pickup,en,"Hello {name}, your order {reference} is ready. It’s waiting for you at our Chiado shop.",2000
refund,fr,"Bonjour {name}, nous avons remboursé 25€ pour la commande {reference}. Le virement arrivera sous cinq jours ouvrés. Merci de votre confiance.",400
