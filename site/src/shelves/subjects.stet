// Some real classes, in filing order, each with a topic for its invented books.

pub const subjects: List<(Text, Text)> = [
  ("G", "Voyages"), ("GA", "Maps"), ("GB", "Glaciers"), ("GC", "Tides"), ("GR", "Giants"),
  ("GT", "Hats"), ("GV", "Kites"), ("H", "Crowds"), ("HA", "Averages"), ("HE", "Ferries"),
  ("HF", "Shops"), ("HG", "Banks"), ("M", "Waltzes"), ("ML", "Oboes"), ("MT", "Scales"),
  ("N", "Galleries"), ("NA", "Spires"), ("NB", "Statues"), ("ND", "Murals"), ("NK", "Teapots"),
  ("P", "Vowels"), ("PA", "Odes"), ("PE", "Commas"), ("PN", "Riddles"), ("PR", "Sonnets"),
  ("Q", "Theories"), ("QA", "Primes"), ("QB", "Comets"), ("QC", "Clouds"), ("QE", "Fossils"),
  ("QK", "Ferns"), ("QL", "Otters"), ("R", "Remedies"), ("RE", "Eyes"), ("RK", "Teeth"),
  ("S", "Farms"), ("SB", "Orchards"), ("SD", "Forests"), ("SF", "Bees"), ("T", "Gadgets"),
  ("TC", "Canals"), ("TG", "Bridges"), ("TL", "Airships"), ("TX", "Soups"),
]
