2 changes. The sentence now reads: The Buyer shall pay $15,000 for packing, or shipping.
After “Buyer shall pay”, Ann Lee changed “$1,500” to “$15,000”.
Paused.
Paused.
After “Buyer shall pay”, Ann Lee changed “$1,500” to “$15,000”.
After “Buyer shall pay”, Ann Lee changed “$1,500” to “$15,000”.
2 changes. The sentence now reads: The Buyer shall pay $15,000 for packing, or shipping.
After “Buyer shall pay”, Ann Lee changed “$1,500” to “$15,000”.
After “$15,000 for packing”, Bob Ruiz inserted “comma”.
Bob Ruiz reworded a sentence. It used to read: Seller may not give revocable notice under this agreement.
It now reads: Either party may give irrevocable notice under this Agreement.
After “notice under this”, Bob Ruiz changed “agreement” to “Agreement”. Note that “agreement” is now “capitalized Agreement”.
Ann Lee inserted a sentence: Time is of the essence.
No more changes.
