.story { display: grid; min-width: min(10em, 40cqi); overflow-wrap: anywhere }
.story small { font-size: 0.9em }

@container (min-width: 45rem) {
  .story { padding-block: 0.4rem }
}
