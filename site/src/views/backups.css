/* It stays in sight, since the work that wasn't saved may be far down a long stage. */
.unsaved { position: sticky; top: 0; z-index: 10; margin: 0; padding-inline: max(clamp(1rem, 3vw, 2rem), 50% - 41rem); border-radius: 0 }
