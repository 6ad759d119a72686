Judge  Code  Score  Group  Sample
Ann    992          A      Assam
Ann    925          A      Assam
Ann    247          A      Assam
Ann    343          A      Assam
Ann    968          A      Assam
Ann    124          A      Assam
Ann    474          A      Assam
Ann    255          A      Assam
Ann    095          A      Assam
Ann    618          A      Assam
Ann    810          A      Assam
Ann    650          A      Assam
Ann    159          A      Assam
Ann    562          A      Assam
Ann    626          A      Assam
Ann    554          A      Assam
Ann    538          A      Assam
Ann    781          A      Assam
Ann    351          A      Assam
Ann    036          A      Assam
Ann    685          A      Assam
Ann    714          A      Assam
Ann    386          A      Assam
Ann    802          A      Assam
Ann    239          A      Assam
Ann    052          A      Assam
Ann    044          A      Assam
Ann    976          A      Assam
Ann    730          A      Assam
Ann    888          A      Assam
Ann    060          A      Assam
Ann    466          A      Assam
Ann    693          A      Assam
Ann    490          A      Assam
Ann    263          A      Assam
Ann    116          A      Assam
Ann    837          A      Assam
Ann    167          A      Assam
Ann    132          A      Assam
Ann    642          A      Assam
Ann    271          A      Assam
Ann    757          A      Assam
Ann    570          A      Assam
Ann    300          A      Assam
Ann    423          A      Assam
Ann    677          A      Assam
Ann    319          A      Assam
Ann    175          A      Assam
Ann    298          A      Assam
Ann    984          A      Assam
Ann    749          A      Assam
Ann    845          A      Assam
Ann    183          A      Assam
Ann    335          A      Assam
Ann    669          A      Assam
Ann    896          A      Assam
Ann    933          A      Assam
Ann    597          A      Assam
Ann    191          A      Assam
Ann    722          A      Assam
Ann    212          A      Assam
Ann    589          A      Assam
Ann    634          A      Assam
Ann    706          A      Assam
Ann    773          A      Assam
Ann    909          A      Assam
Ann    327          A      Assam
Ann    108          A      Assam
Ann    407          A      Assam
Ann    079          A      Assam
Ann    861          A      Assam
Ann    482          A      Assam
Ann    503          A      Assam
Ann    001          A      Assam
Ann    028          A      Assam
Ann    087          A      Assam
Ann    204          A      Assam
Ann    140          A      Assam
Ann    511          A      Assam
Ann    220          A      Assam
Ann    546          A      Assam
Ann    941          A      Assam
Ann    829          A      Assam
Ann    765          A      Assam
Ann    458          A      Assam
Ann    431          A      Assam
Ann    917          A      Assam
Ann    378          A      Assam
Ann    853          A      Assam
Ann    394          A      Assam
Ann    415          A      Assam
