# Journal Access Lookup

A UDP server that tells a search page which library source covers each article.
