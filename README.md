# weather-loops

Renders forecast animations from coarse to fine as airtime approaches.
