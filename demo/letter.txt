Theuerſte Baſe!
Mein Oheim kam bey Sonnenſchein an die Hausthür,
und war gar blöde. Itzo iſt er in Cölln.
