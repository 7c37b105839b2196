# Signing packets

An HTTP service that routes documents through ordered groups of signers. SPEC.md describes it.
