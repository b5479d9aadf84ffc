# Installing Acme

Run `acme install`, and ACME does the rest.
