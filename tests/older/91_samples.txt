Judge  Code  Score  Group  Sample
Ann    992          CB     Lot 30
Ann    925          BV     Lot 10
Ann    247          CK     Lot 35
Ann    343          BT     Lot 91
Ann    968          BG     Lot 33
Ann    124          AB     Lot 26
Ann    474          D      Lot 58
Ann    255          E      Lot 54
Ann    095          BM     Lot 55
Ann    618          J      Lot 34
Ann    810          AH     Lot 29
Ann    650          W      Lot 6
Ann    159          N      Lot 49
Ann    562          H      Lot 88
Ann    626          BS     Lot 70
Ann    554          P      Lot 32
Ann    538          BC     Lot 59
Ann    781          BR     Lot 56
Ann    351          M      Lot 40
Ann    036          AZ     Lot 4
Ann    685          BH     Lot 66
Ann    714          CF     Lot 8
Ann    386          AJ     Lot 7
Ann    802          A      Lot 22
Ann    239          BL     Lot 51
Ann    052          I      Lot 52
Ann    044          BI     Lot 48
Ann    976          BW     Lot 3
Ann    730          C      Lot 45
Ann    888          B      Lot 57
Ann    060          BJ     Lot 13
Ann    466          AI     Lot 36
Ann    693          G      Lot 37
Ann    490          AQ     Lot 28
Ann    263          S      Lot 44
Ann    116          BQ     Lot 64
Ann    837          AT     Lot 83
Ann    167          CI     Lot 86
Ann    132          T      Lot 31
Ann    642          Z      Lot 12
Ann    271          BX     Lot 15
Ann    757          CH     Lot 80
Ann    570          F      Lot 23
Ann    300          AN     Lot 78
Ann    423          BU     Lot 43
Ann    677          BZ     Lot 38
Ann    319          AA     Lot 17
Ann    175          BB     Lot 42
Ann    298          AL     Lot 21
Ann    984          AO     Lot 2
Ann    749          BY     Lot 39
Ann    845          U      Lot 47
Ann    183          K      Lot 60
Ann    335          L      Lot 53
Ann    669          R      Lot 75
Ann    896          AR     Lot 20
Ann    933          Q      Lot 62
Ann    597          BF     Lot 63
Ann    191          AY     Lot 85
Ann    722          BK     Lot 18
Ann    212          Y      Lot 24
Ann    589          CL     Lot 16
Ann    634          AX     Lot 76
Ann    706          AV     Lot 46
Ann    773          AG     Lot 90
Ann    909          AU     Lot 19
Ann    327          AE     Lot 82
Ann    108          CC     Lot 11
Ann    407          AF     Lot 41
Ann    079          AK     Lot 14
Ann    861          AD     Lot 5
Ann    482          BP     Lot 9
Ann    503          AW     Lot 89
Ann    001          CG     Lot 74
Ann    028          BO     Lot 65
Ann    087          BD     Lot 50
Ann    204          BA     Lot 87
Ann    140          AC     Lot 81
Ann    511          O      Lot 69
Ann    220          V      Lot 71
Ann    546          BE     Lot 84
Ann    941          X      Lot 27
Ann    829          CA     Lot 73
Ann    765          CJ     Lot 77
Ann    458          AP     Lot 61
Ann    431          BN     Lot 72
Ann    917          CD     Lot 68
Ann    378          CM     Lot 1
Ann    853          AM     Lot 79
Ann    394          CE     Lot 25
Ann    415          AS     Lot 67
