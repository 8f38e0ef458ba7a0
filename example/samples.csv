sample,language,name,reference
ana,,Ana Silva,LX-20417
joao,pt,João Conceição,LX-20418
marie,fr,Marie-Hélène de La Rochefoucauld,LX-20419
