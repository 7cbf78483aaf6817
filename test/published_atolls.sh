#!/bin/sh
# Players get their atolls from the page's JavaScript, and `stet test` pins them as native code.
exec stet test --js site/src/setter.tests --only "every number gives the atoll"
