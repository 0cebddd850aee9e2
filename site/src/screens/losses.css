.unkept { position: sticky; top: 0; z-index: 1; max-width: 96rem; margin: auto; padding: 1rem clamp(.75rem, 2vw, 1.5rem) 0 }

@media print {
  .unkept { display: none }
}
