# cellmend

A Stet package that mends noisy battery temperature readings. SPEC.md says what it's for.
