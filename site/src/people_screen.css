/* Scrolling to it mustn't leave it under a phone's nav. */
.ended-invitations { scroll-margin-block: var(--look-bars) }
