# fano
A Fano decoder for very long convolutional codes, which shares a limited work budget among faint satellite frames.
