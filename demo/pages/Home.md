Welcome to Acme! Start with [[Guide#Installing Acme]].

> Acme changed my life.
