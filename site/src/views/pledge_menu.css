:global(.pledge-menu button) { height: auto; padding-block: 0.35rem; line-height: 1.25 }
small { display: block; color: var(--faded); font-size: 0.8rem }
