#!/bin/sh
# Plain tests run as native code, but people's webs are spun by the page's JavaScript. So this holds
# that to the saved diary's threads too.
exec stet test --js site/src/rules/diary.tests
