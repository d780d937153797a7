#!/bin/sh
# The page reads JSON with the browser's parser, so this tries the damaged saves on that too.
exec stet test --js site/src/rules/reading.tests
