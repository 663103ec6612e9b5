/* The toolbar has no room for this on a phone or a tablet, so it has a line of its own. */
.short-gaps { display: flex; justify-content: end; border-block: 1px solid var(--pale) }
