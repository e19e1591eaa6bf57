I walked past the door three times before I went in. The first time I was early, the second
time I was checking the number, and the third time a woman in a hi-vis jacket leaned out and
said, "You'll wear a groove in that pavement, love. We've got biscuits."

They did have biscuits. They also had a tea urn called Deirdre, a quiz that nobody had won since
2019, and a box of name stickers. I stood over the stickers for a long while. Then I wrote down
the name I'd only ever said to the bathroom mirror, and stuck it on crooked.

Nobody looked twice. That was the astonishing part. Someone read it out to ask if I took sugar.

I stayed to stack the chairs, and had to run for the last tram. It was somewhere past Heaton
Park that I saw myself in the black window, sticker and all, and thought about peeling it off.

It's on my fridge now. It lasted the whole way home.
