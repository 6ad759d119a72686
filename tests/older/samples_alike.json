{"checksum":"9d8c32809c337a4af1a734fdb4fcdc54f6ab626c7fbc373f587bf9b55899cee5","study":{"samples":["İpek","ipek","Lot İ","4","5","6","7","8","9"],"judges":["Ann"],"repeats":0,"alphabet":"0123456789","random":"MDAwMDAwMDAwMDAwMDAwMw==","layout_digest":"451b1fa1904cae4a4d3a2b7c703677c0cced5d04bf30ced8e85f91af86fa1649","log":[]}}
