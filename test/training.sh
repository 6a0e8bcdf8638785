#!/bin/sh
# Runs the training job at its real size, where the packed engine has hundreds of leaves. The digests
# cover every offset and wait, and are those that the general engine gave.
set -e
stet build bench/training.stet -o tmp/training
timeout 300 tmp/training 30 > tmp/training.txt
diff - tmp/training.txt <<'END'
plain: 362000 allocations, 0 waits, digest -7053748536568647680
two-way: 362000 allocations, 0 waits, digest -5696286261277725184
chained: 362000 allocations, 0 waits, digest -5046347597558040832
tight: 362000 allocations, 197 waits, digest 5931807814544706572
END
