{"checksum":"f2fdbbac04be500d352d5997cbd33e707b33d00701c40673c1c5c991ffb5d133","study":{"samples":["Old","New"],"judges":["Judge 1","Judge 2","Judge 3","Judge 4","Judge 5","Judge 6"],"repeats":1,"alphabet":"0123456789","balanced":true,"random":"MDAwMDAwMDAwMDAwMDAxNg==","layout_digest":"d8cc67634c31a4fceb5c1bfa2d5017d53a69526a1c66492795fae1318190c309","log":[]}}
