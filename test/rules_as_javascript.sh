#!/bin/sh
# The rules' tests are run natively, but the page ships as JavaScript, which has differed before.
exec stet test --js site/src/rules
