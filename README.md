# blindlabels

A Stet package that hides what each sample is behind random, hard-to-confuse codes, slips in secret repeats, and reveals identities in recorded stages.
