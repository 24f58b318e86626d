#!/bin/sh
# Tests run as native code, but visitors get JavaScript, which has to make the very same galaxies.
exec stet test --js src/rules/atlas.tests
