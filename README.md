# Move the Herds Today

Guides riders who move several cattle herds through shared lanes and gates. SPEC.md has the brief,
and examples/estancia.txt is a map.
