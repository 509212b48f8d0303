# feature-slots

Shares a fiction site's few featured slots among its serial novels. SPEC.md describes it.
