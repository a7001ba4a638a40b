%chk={{name}}.chk
#p B3LYP/6-31G(d) opt freq

{{name}} {{formula}}

{{charge}} {{multiplicity}}
{{coordinates}}

