/* A field that's refused is scrolled into sight, and its label with it, clear of the refusal. */
input { scroll-margin-block: 40px 90px }
