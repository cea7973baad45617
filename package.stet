stet 56 sha384:658c0ceddce032c2ec93ad0d6c2df790ca35b82e3f3ce2910de0543e517042ed50e513aa28f6096ac7d51be6bb79e9c1

// The sites that the page may load from or send to. It checks each address against this as it runs (stet doc NEEDS, Pages).
limits site
  may connect to self
  only site/src/sound/speaker may use Media
  // The save and a game's JSON have the wiring in them. A game that's read or dealt could be compared
  // with the real one, to find it out.
  only site/src/state/saved may use Storage
  only site/src/state/saved may use json.encode, json.encode_to, json.encode_raw, json.any_encode
  only site/src/state/saved may use json.encode_deep, json.encode_deep_to, json.fill, json.fill_raw
  only site/src/state/saved may use json.Writer.put, json.decode
  only site/src/rules/salvage may use json.try_decode
  only site/src/state/saved, site/src/rules/progress may use site/src/rules/game.Game.new
  only site/src/state/saved may use site/src/rules/salvage.stet
  only site/src/rules/salvage may use site/src/rules/progress.Progress.of_parts

ui site/
