.false-blanks { display: block; max-height: 6rem; overflow-y: auto; overflow-wrap: anywhere; font-size: 0.8rem }
