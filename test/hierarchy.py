#!/usr/bin/env python3
"""An ordinary hierarchy, whose search is only quick if the widest links are decided first."""
from exports import check, hierarchy

check("100 memberships in a hierarchy", hierarchy(seed=2, own=100), shortest=63, seconds=60)
