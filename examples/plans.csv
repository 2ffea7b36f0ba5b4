Feature,Free,Starter,Business,Education,Notes
Boards,yes,yes,yes,yes,
Comments,yes,yes,yes,yes,
"Import, export",no,yes,yes,no,CSV only
Timeline,no,yes,yes,yes,
Single sign-on,no,no,yes,yes,"SAML, OIDC"
Gradebook,no,no,no,yes,
Storage,1 GB,10 GB,100 GB,10 GB,For each seat
Support,no,Email,Priority,Email,
