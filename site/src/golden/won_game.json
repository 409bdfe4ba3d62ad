{"seed":3,"moves":[
{"build":{"makers":{"legs":{"robot":0},"arm":{"robot":0},"ruler":{"robot":0},"eye":{"robot":0},"body":{"robot":0}}}},"finish",
{"build":{"makers":{"legs":{"robot":0},"arm":{"robot":1},"ruler":{"robot":1},"eye":{"robot":1},"body":{"robot":1}}}},"finish",
{"build":{"makers":{"legs":{"robot":1},"arm":{"robot":2},"ruler":{"robot":2},"eye":{"robot":2},"body":{"robot":2}},"resting":0}},"finish",
{"build":{"makers":{"legs":{"robot":0},"arm":{"robot":0},"ruler":{"robot":0},"eye":{"robot":3},"body":{"robot":3}},"resting":1}},"finish",
{"build":{"makers":{"legs":{"robot":0},"arm":{"robot":4},"ruler":{"robot":4},"eye":{"robot":4},"body":{"robot":4}},"resting":2}},"finish",
{"build":{"makers":{"legs":{"robot":2},"arm":{"robot":5},"ruler":{"robot":5},"eye":{"robot":3},"body":{"robot":5}},"resting":4}},"finish",
{"build":{"makers":{"legs":{"robot":2},"arm":{"robot":4},"ruler":{"robot":4},"eye":{"robot":3},"body":{"robot":6}},"resting":5}},"finish",
{"build":{"makers":{"legs":{"robot":5},"arm":{"robot":7},"ruler":{"robot":4},"eye":{"robot":4},"body":{"robot":7}},"resting":6}},"finish",
{"build":{"makers":{"legs":{"robot":4},"arm":{"robot":8},"ruler":{"robot":7},"eye":{"robot":5},"body":{"robot":8}},"resting":6}},"finish",
{"build":{"makers":{"legs":{"robot":9},"arm":{"robot":9},"ruler":{"robot":7},"eye":{"robot":5},"body":{"robot":9}},"resting":8}},"finish",
{"build":{"makers":{"legs":{"robot":8},"arm":{"robot":10},"ruler":{"robot":8},"eye":{"robot":8},"body":{"robot":10}},"resting":7}},"finish",
{"build":{"makers":{"legs":{"robot":11},"arm":{"robot":8},"ruler":{"robot":11},"eye":{"robot":7},"body":{"robot":11}},"resting":9}},"finish",
{"build":{"makers":{"legs":{"robot":9},"arm":{"robot":9},"ruler":{"robot":9},"eye":{"robot":9},"body":{"robot":12}},"resting":11}},"finish",
{"build":{"makers":{"legs":{"robot":11},"arm":{"robot":13},"ruler":{"robot":11},"eye":{"robot":13},"body":{"robot":13}},"resting":10}},"finish",
{"build":{"makers":{"legs":{"robot":14},"arm":{"robot":10},"ruler":{"robot":10},"eye":{"robot":10},"body":{"robot":14}},"resting":13}},"finish",
{"build":{"makers":{"legs":{"robot":15},"arm":{"robot":15},"ruler":{"robot":11},"eye":{"robot":14},"body":{"robot":15}},"resting":12}},"finish",
{"build":{"makers":{"legs":{"robot":16},"arm":{"robot":12},"ruler":{"robot":12},"eye":{"robot":12},"body":{"robot":16}},"resting":14}},"finish",
{"build":{"makers":{"legs":{"robot":14},"arm":{"robot":13},"ruler":{"robot":17},"eye":{"robot":15},"body":{"robot":17}},"resting":16}},"finish",
{"build":{"makers":{"legs":{"robot":16},"arm":{"robot":14},"ruler":{"robot":18},"eye":{"robot":17},"body":{"robot":18}},"resting":15}},"finish",
{"build":{"makers":{"legs":{"robot":19},"arm":{"robot":15},"ruler":{"robot":16},"eye":{"robot":17},"body":{"robot":19}},"resting":18}},"finish",
{"build":{"makers":{"legs":{"robot":18},"arm":{"robot":18},"ruler":{"robot":16},"eye":{"robot":17},"body":{"robot":20}},"resting":19}},"finish",
{"build":{"makers":{"legs":{"robot":19},"arm":{"robot":21},"ruler":{"robot":20},"eye":{"robot":20},"body":{"robot":21}},"resting":18}},"finish",
{"build":{"makers":{"legs":{"robot":22},"arm":{"robot":18},"ruler":{"robot":22},"eye":{"robot":20},"body":{"robot":22}},"resting":21}},"finish",
{"build":{"makers":{"legs":{"robot":21},"arm":{"robot":21},"ruler":{"robot":23},"eye":{"robot":20},"body":{"robot":23}},"resting":22}},"finish",
{"build":{"makers":{"legs":{"robot":22},"arm":{"robot":24},"ruler":{"robot":23},"eye":{"robot":23},"body":{"robot":24}},"resting":21}},"finish",
{"build":{"makers":{"legs":{"robot":22},"arm":{"robot":25},"ruler":{"robot":23},"eye":{"robot":24},"body":{"robot":25}}}},"finish",
{"build":{"makers":{"legs":{"robot":22},"arm":{"robot":26},"ruler":{"robot":25},"eye":{"robot":22},"body":{"robot":26}},"resting":23}},"finish",
{"build":{"makers":{"legs":{"robot":24},"arm":{"robot":27},"ruler":{"robot":26},"eye":{"robot":23},"body":{"robot":27}},"resting":25}},"finish",
{"build":{"makers":{"legs":{"robot":24},"arm":{"robot":25},"ruler":{"robot":26},"eye":{"robot":27},"body":{"robot":28}}}},"finish",
{"build":{"makers":{"legs":{"robot":28},"arm":{"robot":25},"ruler":{"robot":28},"eye":{"robot":27},"body":{"robot":29}},"resting":26}},"finish",
{"build":{"makers":{"legs":{"robot":30},"arm":{"robot":26},"ruler":{"robot":27},"eye":{"robot":28},"body":{"robot":30}},"resting":29}},"finish",
{"build":{"makers":{"legs":{"robot":30},"arm":{"robot":29},"ruler":{"robot":31},"eye":{"robot":29},"body":{"robot":31}},"resting":28}},"finish",
{"build":{"makers":{"legs":{"robot":31},"arm":{"robot":29},"ruler":{"robot":29},"eye":{"robot":29},"body":{"robot":32}},"resting":30}},"finish",
{"build":{"makers":{"legs":{"robot":33},"arm":{"robot":30},"ruler":{"robot":29},"eye":{"robot":30},"body":{"robot":33}},"resting":31}},"finish",
{"build":{"makers":{"legs":{"robot":33},"arm":{"robot":31},"ruler":{"robot":34},"eye":{"robot":30},"body":{"robot":34}},"resting":32}},"finish",
{"build":{"makers":{"legs":{"robot":34},"arm":{"robot":32},"ruler":{"robot":33},"eye":{"robot":32},"body":{"robot":35}}}},"finish",
{"build":{"makers":{"legs":{"robot":35},"arm":{"robot":32},"ruler":{"robot":32},"eye":{"robot":32},"body":{"robot":36}},"resting":33}},"finish",
{"build":{"makers":{"legs":{"robot":36},"arm":{"robot":34},"ruler":{"robot":37},"eye":{"robot":33},"body":{"robot":37}},"resting":35}},"finish",
{"build":{"makers":{"legs":{"robot":37},"arm":{"robot":34},"ruler":{"robot":38},"eye":{"robot":36},"body":{"robot":38}},"resting":35}},"finish",
{"build":{"makers":{"legs":{"robot":37},"arm":{"robot":38},"ruler":{"robot":39},"eye":{"robot":35},"body":{"robot":39}},"resting":36}},"finish",
{"build":{"makers":{"legs":{"robot":37},"arm":{"robot":38},"ruler":{"robot":36},"eye":{"robot":36},"body":{"robot":40}},"resting":39}},"finish",
{"build":{"makers":{"legs":{"robot":39},"arm":{"robot":38},"ruler":{"robot":41},"eye":{"robot":41},"body":{"robot":41}},"resting":40}},"finish",
{"build":{"makers":{"legs":{"robot":39},"arm":{"robot":41},"ruler":{"robot":41},"eye":{"robot":39},"body":{"robot":42}},"resting":40}},"finish",
{"build":{"makers":{"legs":{"robot":40},"arm":{"robot":42},"ruler":{"robot":39},"eye":{"robot":40},"body":{"robot":43}},"resting":41}},{"help":["near",42]},"finish",
{"build":{"makers":{"legs":{"robot":41},"arm":{"robot":43},"ruler":{"robot":43},"eye":{"robot":41},"body":{"robot":44}},"resting":42}},"finish",
{"build":{"makers":{"legs":{"robot":42},"arm":{"robot":43},"ruler":{"robot":43},"eye":{"robot":41},"body":{"robot":45}},"resting":44}},"finish",
{"build":{"makers":{"legs":{"robot":42},"arm":{"robot":46},"ruler":{"robot":46},"eye":{"robot":45},"body":{"robot":46}},"resting":43}},"finish",
{"build":{"makers":{"legs":{"robot":45},"arm":{"robot":46},"ruler":{"robot":46},"eye":{"robot":45},"body":{"robot":47}},"resting":44}},"finish",
{"build":{"makers":{"legs":{"robot":45},"arm":{"robot":45},"ruler":{"robot":48},"eye":{"robot":44},"body":{"robot":48}},"resting":46}},"finish",
{"build":{"makers":{"legs":{"robot":46},"arm":{"robot":48},"ruler":{"robot":48},"eye":{"robot":46},"body":"factory"},"resting":47}},"finish"
]}
