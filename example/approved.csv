language,from,to
pt,á,a
pt,ã,a
pt,ç,c
pt,í,i
,’,'
fr,Merci de votre confiance,Merci
