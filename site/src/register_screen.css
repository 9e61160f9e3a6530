.story { display: grid; padding-block: 0.4rem; overflow-wrap: anywhere }
