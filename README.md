# junction

A simulator in which a junction's entrances share track sections by passing tokens to their rivals. SPEC.md describes it.
