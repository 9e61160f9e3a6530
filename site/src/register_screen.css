.story { display: grid; overflow-wrap: anywhere }
.story small { font-size: 0.9em }

@media (min-width: 45rem) {
  .story { padding-block: 0.4rem }
}
