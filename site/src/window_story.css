.story { scroll-margin-block: 0.6rem }
ol, p { margin: 0; padding: 0 }
ol { list-style: none }
li { margin: 0; padding: 0.35rem 0; border-top: 1px dashed var(--border); line-height: 1.3; overflow-wrap: anywhere }
.opened { color: var(--primary-text); font-weight: 700 }
