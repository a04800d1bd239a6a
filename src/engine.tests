const tea = Key { owner: "ann", id: "tea" }

// These say which commands are refused when memory is short.
expect is_set(:set(tea, 5, "", 10))
expect not is_set(:cancel(tea)) and not is_set(:acknowledge("ann", 1)) and not is_set(:tick(5))
